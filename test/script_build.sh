#!/bin/sh
# A JavaScript build has far less stack than a native one. This tries the depth that README.md says
# is tested there.
set -eu

stet run --js test/script_depth.stet
