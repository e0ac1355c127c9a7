"""Runs the built program, or kills it after a given number of renames in the collection m."""
import fcntl
import os
import signal
import subprocess

PROGRAM = os.environ["PROGRAM"]


def run(*arguments, check=True):
    """Returns what it printed and its exit code, which has to be 0 unless `check` is false."""
    return subprocess.run([PROGRAM, *arguments], check=check, capture_output=True, text=True)


def stop_after_each_rename():
    """Has the kernel stop this process whenever a rename in the collection returns (dnotify)."""
    for folder, _, _ in os.walk("m"):
        watch = os.open(folder, os.O_RDONLY)
        os.set_inheritable(watch, True)
        fcntl.fcntl(watch, fcntl.F_SETSIG, signal.SIGSTOP)
        fcntl.fcntl(watch, fcntl.F_NOTIFY, fcntl.DN_RENAME | fcntl.DN_MULTISHOT)


def is_killed_after_rename(count, *arguments):
    child = subprocess.Popen(
        [PROGRAM, *arguments],
        stdout=subprocess.DEVNULL,
        preexec_fn=stop_after_each_rename,
        close_fds=False,
    )
    for done in range(1, count + 1):
        _, status = os.waitpid(child.pid, os.WUNTRACED)
        if not os.WIFSTOPPED(status):
            assert status == 0, status
            return False
        os.kill(child.pid, signal.SIGKILL if done == count else signal.SIGCONT)

    assert child.wait() == -signal.SIGKILL
    return True
