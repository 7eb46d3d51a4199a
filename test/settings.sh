#!/bin/sh
# Surveys many settings through the built program, $PROGRAM.
set -eu
. "$(dirname "$0")/machines.sh"

# The laboratory allows two seconds for this one, which has the wheels of machines/square.txt.
grid 3 > square
timeout 2 "$PROGRAM" settings square -l auto > out
head -n 1 out | grep -qx 'tried 4096, run 3824, one cord 3337'

# The most switches. Two full wheels that mesh collide in every setting.
{ ring 20; echo 'bobbins red W0.1 W0.2 W0.3 W0.4 W1.1 W1.2 W1.3 W1.4'; } | "$PROGRAM" settings - > out
grep -qx 'tried 1048576, run 0, one cord 0' out
