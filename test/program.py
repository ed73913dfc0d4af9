"""Starts the built program, $PROGRAM, for the scripts in this folder."""
import os
import subprocess
from dataclasses import dataclass
from tempfile import TemporaryFile
from threading import Timer

TIME_LIMIT = 60


@dataclass
class Run:
    exit_code: int
    stdout: str
    stderr: str
    seconds: float  # the processor's, so that a busy machine doesn't change them much
    megabytes: float
    context: str  # what to show if a check of this run fails

    def identities(self):
        """Returns each identity without its comment. The run has to have succeeded."""
        assert self.exit_code == 0, self.context
        return [line.split("  #")[0] for line in self.stdout.splitlines() if line[0] != "#"]


def run(text, *options):
    """Runs the program with the text as its standard input, and kills it at the time limit."""
    command = [os.environ["PROGRAM"], *map(str, options)]
    with TemporaryFile("w+") as source, TemporaryFile("w+") as out, TemporaryFile("w+") as err:
        source.write(text)
        source.seek(0)
        child = subprocess.Popen(command, stdin=source, stdout=out, stderr=err)
        timer = Timer(TIME_LIMIT, child.kill)
        timer.start()
        _, status, usage = os.wait4(child.pid, 0)
        timer.cancel()
        child.returncode = os.waitstatus_to_exitcode(status)
        out.seek(0)
        err.seek(0)
        stdout, stderr = out.read(), err.read()

    context = f"exit code {child.returncode} for {options}\n{text[-20000:]}\n{stdout[:20000]}{stderr}"
    assert child.returncode >= 0, "killed: " + context
    seconds = usage.ru_utime + usage.ru_stime
    return Run(child.returncode, stdout, stderr, seconds, usage.ru_maxrss / 1024, context)
