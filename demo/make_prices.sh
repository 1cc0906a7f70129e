#!/bin/sh
# usage: make_prices.sh WORST_GRADE
#
# Prints made-up prices for a scale of any size. Every cost goes by the square of the grade.
set -eu

echo part,grade,overhaul_cost,overhaul_hours,monthly_cost,handback_cost
for part in wheels brakes body; do
  for grade in $(seq "$1"); do
    echo "$part,$grade,$((50 * grade * grade)),$grade,$((grade * grade)),$((40 * grade * grade))"
  done
done
