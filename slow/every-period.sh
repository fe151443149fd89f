#!/bin/sh
# The largest site with a reading in every period, which is four million.
# It takes over 6 minutes, or about half of that on a fast machine.
# Set PROGRAM to the built server's full path, and PORT to the first of two free ports.
set -e
script=$(cd "$(dirname "$0")/../test" && pwd)/largest.py
folder=$(mktemp -d)
trap 'rm -r "$folder"' EXIT
cd "$folder"
"$script" 1
