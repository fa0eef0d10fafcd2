#!/bin/sh
# Checks that easy searches stay quick on large sparse graphs.
exec bench/run.sh growth sparse
