"""The scripts each load every core, so they take turns by locking turns.lock, as play.sh does."""
import contextlib
import fcntl
import pathlib


@contextlib.contextmanager
def turn():
    with pathlib.Path(__file__).with_name("turns.lock").open() as lock:
        fcntl.flock(lock, fcntl.LOCK_EX)
        yield
