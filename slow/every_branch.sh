#!/bin/sh
# Runs test/largest.py with all 100 branches, in a folder of its own. It takes over a minute.
# Usage: slow/every_branch.sh PROGRAM
set -e
program=$(realpath "$1")
script=$(realpath "$(dirname "$0")/../test/largest.py")
folder=$(mktemp -d)
trap 'rm -r "$folder"' EXIT
cd "$folder"
BRANCHES=100 PROGRAM=$program PORT=${PORT:-18080} "$script"
