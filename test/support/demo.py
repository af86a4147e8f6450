"""Finds the demo, whose recorder and caller the scripts use too."""
import pathlib
import sys

sys.path.insert(0, str(pathlib.Path(__file__).resolve().parents[2] / "demo"))
from orbiter import APID, MARKER, Caller, file_packets, frames, packet, segment, transfer
