#!/bin/sh
# Checks that offers stay quick on large graphs.
exec bench/run.sh offers
