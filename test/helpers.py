"""What the Python scripts in this folder share. Each starts in an empty folder."""
import os
import subprocess


def write_lines(name, lines):
    with open(name, "w", encoding="utf-8") as file:
        file.writelines(line + "\n" for line in lines)


def run(*arguments, exit_code):
    """Runs the built program, checks its exit code, and returns its report."""
    result = subprocess.run(
        [os.environ["PROGRAM"], *arguments], capture_output=True, encoding="utf-8", timeout=120
    )
    assert result.returncode == exit_code, (result.returncode, result.stderr)
    return result.stdout
