#!/bin/sh
# Checks that every screen and question fits at every width. Run it from the project's top.
set -e
stet build
SITE=site/tmp/site node test/fit.mjs --every-width
