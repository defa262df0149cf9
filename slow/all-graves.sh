#!/bin/sh
# Runs test/largest.py with as many graves as the map can hold, and a million reports. Set PROGRAM
# to the built server's full path, and PORT to a free port.
set -e
project=$(cd "$(dirname "$0")/.." && pwd)
folder=$(mktemp -d)
trap 'rm -rf "$folder"' EXIT
cd "$folder"
"$project/test/largest.py" 500000 10000
