#!/bin/sh
# Times --keep in eight drawn rooms where guests use wheelchairs. It takes a few minutes, so the gate
# doesn't run it. $PROGRAM is the built program's whole path.
set -eu

script=$(cd "$(dirname "$0")/../test" && pwd)/promised_couples.py
folder=$(mktemp -d)
trap 'rm -r "$folder"' EXIT
cd "$folder"
"$script" 1 2 3 4 5 6 7 8
