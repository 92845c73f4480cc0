"""Open files and pipes, for the scripts to hand to the program."""
import os


def filled_pipe(text):
    reading, writing = os.pipe()
    os.write(writing, text)
    os.close(writing)
    return reading


def pass_on(descriptor):
    """Lets a child inherit the descriptor, and returns its name there."""
    os.set_inheritable(descriptor, True)
    return f"/dev/fd/{descriptor}"
