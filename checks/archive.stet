// Loads very long texts of each awkward shape, checks how each ends, and prints its time.
//
//     archive MEGABYTES

import big { Integer }
import codec
import exactfit { Problem, Totals }
import sha256

const start = "exactfit totals 1\nrows 1\nweight places 0 total 1\n"

// As many variables as fit in the size, with every total the same.
fn many_variables(size: Size, total: Str) -> Text {
  var body: Text = start, count = 0
  while body.size < size {
    count += 1
    body.add("variable x{count} places 0 totals{" {total}".repeat(count + 1)}\n")
  }

  body
}

fn check(title: Str, body: Str, expected: Problem?) {
  text = "{body}sha256 {codec.hex(sha256.sha256(body))}\n"
  began = Clock.monotonic()
  totals = Totals.load(text) catch problem {
    if problem != expected { panic("the text is refused as it should be") }
    Console.print("{title}: refused in {Clock.monotonic() - began}")
    return
  }

  loaded = Clock.monotonic()
  if expected is not none or totals.save() != text { panic("the text saves again as it was") }
  Console.print("{title}: loaded in {loaded - began}, and saved in {Clock.monotonic() - loaded}")
}

fn main() -> u8 {
  [arg] = Env.args() else return usage()
  size = Size.of(1_000_000 * (arg.to_int() else return usage())) else return usage()
  largest = Integer.from_int(-Int.max_value()).shl(189)

  check("zeros", many_variables(size, "0"), none)
  check("the largest totals", many_variables(size, "{largest}"), none)
  check(
    "a name of escapes",
    "{start}variable \"{`\"`.repeat(size / 2)}\" places 0 totals 0 0\n",
    none,
  )
  check(
    "a long total",
    "{start}variable x places 0 totals 0 {"9".repeat(size)}\n",
    :too_many_changes,
  )
  check("a long count", start.replace("rows 1", "rows {"9".repeat(size)}"), :too_many_changes)
  check("long places", "{start}variable x places {"9".repeat(size)} totals 0 0\n", :wrong_line(4))
  check("spaces", "{start}variable x places 0 totals{" ".repeat(size)}\n", :wrong_line(4))
  check("empty lines", "{start}{"\n".repeat(size)}", :wrong_line(4))
  check("short lines", start + "variable x places 0 totals 0 0\n".repeat(size / 31), :wrong_line(5))
  0
}

fn usage() -> u8 {
  Log.line("usage: archive MEGABYTES")
  2
}
