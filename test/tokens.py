#!/usr/bin/env python3
# The built server mustn't start if two roles share a token or a name, since one could then act as
# the other.
import itertools
import os
import subprocess

from support.server import ENV, TOKENS

for one, other in itertools.combinations(TOKENS, 2):
    for entry in [f"{one}:{TOKENS[other]}", f"{other}:{TOKENS[one]}"]:
        shared = {**ENV, f"{one.upper()}_TOKENS": entry}
        assert subprocess.run([os.environ["PROGRAM"]], env=shared, timeout=30).returncode == 2
