# Runs the built program, whose whole path is in PROGRAM.
import os
import subprocess
import threading

SLOW_WARNING = (
    "inkorder: warning: comparing orders is slow, and may take minutes or much longer."
    " It helps to add sequences, or adjust a noisy scan's blank level.\n"
)


def start(*arguments, **variables):
    command = [os.environ["PROGRAM"], *arguments]
    return subprocess.Popen(command, stdout=subprocess.PIPE, stderr=subprocess.PIPE, text=True, env=os.environ | variables)


# Returns the exit code, standard output and standard error of a run, however it ends.
def outcome(*arguments, seconds=None):
    with start(*arguments) as process:
        try:
            output, errors = process.communicate(timeout=seconds)
        finally:
            process.kill()
    return process.returncode, output, errors


# Returns the report of a run that has to succeed, with no warning.
def run(*arguments, seconds=None):
    code, output, errors = outcome(*arguments, seconds=seconds)
    assert (code, errors) == (0, ""), (arguments, code, errors)
    return output


# Returns the message of a run that has to fail, with no report.
def refusal(*arguments, exit_code=1):
    code, output, errors = outcome(*arguments)
    assert (code, output) == (exit_code, ""), (arguments, code, errors)
    return errors


# Runs the command until it warns, or for so many seconds. Returns its first line on standard error.
def kill_once_warned(*arguments, seconds=5, **variables):
    with start(*arguments, **variables) as process:
        timer = threading.Timer(seconds, process.kill)
        timer.start()
        line = process.stderr.readline()
        timer.cancel()
        process.kill()
    return line
