# What all of the scripts share.
import os

PROGRAM = os.environ["PROGRAM"]
MB = 1 << 20
