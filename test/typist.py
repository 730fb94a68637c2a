"""Runs the built program on a terminal of its own."""
import fcntl, os, pty, select, struct, subprocess, termios


def type_into_program(map_file, keys):
    """The keys have to end with q."""
    ours, theirs = pty.openpty()
    fcntl.ioctl(theirs, termios.TIOCSWINSZ, struct.pack("4H", 50, 200, 0, 0))
    program = subprocess.Popen([os.environ["PROGRAM"], map_file], stdin=theirs, stdout=theirs)
    try:
        screen = b""
        for _ in range(6000):
            if select.select([ours], [], [], 0.01)[0]:
                screen += os.read(ours, 1 << 16)
            if keys and b"visible" in screen:
                keys = keys[os.write(ours, keys):]
            if program.poll() is not None:
                break
        assert program.returncode == 0, screen[-500:]
    finally:
        program.kill()
