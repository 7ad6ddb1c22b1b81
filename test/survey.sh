#!/bin/sh
# Runs a year of a survey, and compares all of its figures with those that the package gave when it
# only used integers.
set -e
mkdir -p tmp
stet build bench/survey.stet -o tmp/survey-test
for mode in merge parallel; do
  test "$(tmp/survey-test $mode | cksum)" = "2970476253 1317552"
done
