#!/bin/sh
# Sends the largest message on every connection that the server takes in 512 MB, all at once. The
# last one waits for its turn while all the others are saved, so this needs a quiet machine.
#
# Run it as `slow/largest_crowd.sh tmp/main PORT`.
set -e
script=$(realpath "$(dirname "$0")/../test/large_messages.py")
program=$(realpath "$1")
folder=$(mktemp -d)
trap 'rm -rf "$folder"' EXIT
cd "$folder"
PROGRAM=$program PORT=$2 "$script" largest
