"""What the Python scripts share. They try the built program, $PROGRAM, in an empty folder."""
import os
import pathlib
import resource
import subprocess

VELANI = (pathlib.Path(__file__).parent.parent / "samples" / "velani.grammar").read_text("utf-8")

# A choice with so many parts in a row leaves no small graph. Its grammar needs SEAM_PART.
SEAM_PART = "<seam> = +\n"
TOO_MANY_SEAMS = " <seam>" * 1100


def start(source, command, *arguments, stderr=subprocess.STDOUT, **options):
    """Starts a command on the grammar with this text. Any other options are Popen's."""
    pathlib.Path("grammar").write_text(source, encoding="utf-8")
    return subprocess.Popen(
        [os.environ["PROGRAM"], command, "grammar", *arguments],
        stdin=subprocess.PIPE,
        stdout=subprocess.PIPE,
        stderr=stderr,
        encoding="utf-8",
        **options,
    )


def run(source, command, *arguments, lines=(), exit_code=0, timeout=None, **options):
    """Gives a command the lines as its input, and checks its exit code.

    Returns what it printed on both streams, in the order that it did, unless `stderr` is set.
    """
    with start(source, command, *arguments, **options) as process:
        try:
            printed = process.communicate("".join(line + "\n" for line in lines), timeout)[0]
        finally:
            process.kill()
    assert process.returncode == exit_code, (
        f"{command} {arguments} exited with {process.returncode} after:\n{printed[-500:]}"
    )
    return printed


def expect_runs_below(kilobytes):
    """It covers every run that the script has made so far."""
    peak = resource.getrusage(resource.RUSAGE_CHILDREN).ru_maxrss
    assert peak < kilobytes, f"a run took {peak:,} KB"


def run_checks(names):
    """Calls each of a script's check_ functions, in the order that they were written."""
    checks = [check for name, check in names.items() if name.startswith("check_")]
    assert checks, "the script has no checks"
    for check in checks:
        check()
