#!/bin/sh
# The package's promises about time hold in a program that's built as JavaScript too.
set -eu
stet run --js test/new_names.stet
