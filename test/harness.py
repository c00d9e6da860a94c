"""What the scripts share: running the built program, and following README.md's examples."""
import os
import re
import shutil
import subprocess
import textwrap

TOP = os.path.join(os.path.dirname(os.path.abspath(__file__)), "..")


def run(*arguments):
    """Runs the program, which has to succeed, and returns its report."""
    command = [os.environ["PROGRAM"], *arguments]
    return subprocess.run(command, check=True, capture_output=True, text=True).stdout


def words(points, decimals):
    """Writes complex numbers as a survey's points."""
    return " ".join(f"{point.real:.{decimals}f},{point.imag:.{decimals}f}" for point in points)


def run_example(heading):
    """Checks that the example under one of README.md's headings runs as it's shown.

    Its first three indented blocks are a file in examples/, a command and the report. Returns the
    command's arguments, of which the first is a copy of that file, and the remaining blocks.
    """
    with open(os.path.join(TOP, "README.md")) as readme:
        section = readme.read().split(f"# {heading}\n")[1].split("\n#")[0]
    blocks = re.findall(r"(?:^    .*\n)+", section, re.M)
    survey, command, report, *rest = map(textwrap.dedent, blocks)
    arguments = command.splitlines()[-1].split()[1:]

    os.makedirs("tmp", exist_ok=True)
    os.makedirs("examples", exist_ok=True)
    shutil.copyfile(os.path.join(TOP, arguments[0]), arguments[0])
    with open(arguments[0]) as example:
        assert example.read() == survey
    assert run(*arguments) == report
    return arguments, rest
