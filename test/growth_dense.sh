#!/bin/sh
# Checks that easy searches stay quick on large dense graphs.
exec bench/run.sh growth dense
