#!/bin/sh
# Runs the scripts in test/ that fill the quotas with all 100 branches, each in a folder of its own.
# It takes about a quarter of an hour.
# Usage: slow/every_branch.sh PROGRAM
set -e
program=$(realpath "$1")
scripts=$(realpath "$(dirname "$0")/../test")
folder=$(mktemp -d)
trap 'rm -r "$folder"' EXIT
for script in largest largest_ending crowded_recall slower_machine; do
  mkdir "$folder/$script"
  cd "$folder/$script"
  BRANCHES=100 PROGRAM=$program PORT=${PORT:-18080} "$scripts/$script.py"
done
