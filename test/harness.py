"""Runs the built program, $PROGRAM, and reads its report. The Python scripts here all use this."""
import os
import re
import resource
import subprocess
from collections import namedtuple
from fractions import Fraction

# The pitch is "" if the pair is unmarked.
Pair = namedtuple("Pair", "driver driven pitch")


def run(motor, period, *words, seconds=None, cpu_seconds=None):
    """Returns how the program ended, and stops the script if it goes past either time limit."""

    def limit_cpu():
        resource.setrlimit(resource.RLIMIT_CPU, (cpu_seconds, cpu_seconds))

    command = [os.environ["PROGRAM"], "-m", motor, "-p", period, *map(str, words)]
    times = f"-m {motor[:40]} -p {period[:40]}"
    try:
        done = subprocess.run(
            command,
            capture_output=True,
            text=True,
            timeout=seconds,
            preexec_fn=limit_cpu if cpu_seconds else None,
        )
    except subprocess.TimeoutExpired:
        raise SystemExit(f"no answer in {seconds} s for {times}") from None
    limit = f", with {cpu_seconds} s of processor time allowed" if cpu_seconds else ""
    assert done.returncode >= 0, f"{times} was killed by signal {-done.returncode}{limit}"
    return done


def report_for(motor, period, *words, **limits):
    """Returns the report of a run that has to succeed."""
    done = run(motor, period, *words, **limits)
    assert done.returncode == 0, f"-m {motor[:40]} -p {period[:40]}: {done.stderr}"
    return Report(done.stdout)


def times_for(ratio):
    """Returns a motor and a period that ask for this many turns of the motor."""
    return f"{ratio.denominator}s", f"{ratio.numerator}s"


class Report(str):
    """A report's text, with its parts picked out."""

    def lines_for(self, label):
        """Returns what follows the label, on each line that starts with it."""
        return re.findall(rf"^{label} +(.*)", self, re.MULTILINE)

    @property
    def pairs(self):
        pattern = r"\d  (\d+)-tooth gear .* drives (\d+)-tooth gear [^(]*(?:\(pitch (.*)\))?"
        found = (re.fullmatch(pattern, line).groups("") for line in self.lines_for("Pair"))
        return [Pair(int(driver), int(driven), pitch) for driver, driven, pitch in found]

    @property
    def drivers(self):
        return [pair.driver for pair in self.pairs]

    @property
    def driven(self):
        return [pair.driven for pair in self.pairs]

    @property
    def ratio(self):
        """The motor's turns and the ornament's, just as they're printed."""
        [line] = self.lines_for("Ratio")
        return tuple(map(int, re.match(r"(\d+):(\d+) ", line).groups()))

    @property
    def drift(self):
        [line] = self.lines_for("Drift")
        return line

    @property
    def drift_seconds(self):
        """How large the drift is said to be, whether it's slow or fast."""
        seconds = {"d": 86400, "h": 3600, "m": 60, "s": 1}
        amounts = re.findall(r"([\d.]+)([dhms])\b", self.drift)
        return sum(Fraction(amount) * seconds[unit] for amount, unit in amounts)

    @property
    def alone(self):
        """The gears that have nothing to mesh with, as they're written."""
        return [line.split()[0] for line in self.lines_for("Alone")]
