# Helpers for the scripts that stop the built program with signals.
import os
import signal
from pathlib import Path

SIGNALS = [signal.SIGINT, signal.SIGTERM, signal.SIGHUP]


def set_up():
    """Makes the folder `kept`, with one file, for the runs to save to."""
    # The program would inherit a signal that's ignored here, as SIGINT is in a background job.
    for number in SIGNALS:
        signal.signal(number, signal.SIG_DFL)

    os.mkdir("kept")
    Path("kept/old").write_text("old")


def check_stopped(process, signals):
    """The run has to end quietly, by one of these signals, and with the files as they were."""
    case = (process.args[1:], signals)
    assert process.stderr is None or process.stderr.read() == b"", case
    assert -process.wait() in signals, (case, process.returncode)
    assert os.listdir("kept") == ["old"], (case, os.listdir("kept"))
    assert Path("kept/old").read_text() == "old", case
