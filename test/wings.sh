#!/bin/sh
# Checks that a large plan is soon compared with a changed wing.
exec bench/run.sh wings
