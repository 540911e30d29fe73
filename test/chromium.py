"""Drives Chromium by its DevTools pipe, for what a scene can't ask, such as an element's color."""
import contextlib, json, os, shutil, subprocess, sys, tempfile


class Tab:
    def __init__(self, process):
        self.process, self.count, self.session = process, 0, {}
        target = self.send("Target.createTarget", url="about:blank")
        self.session = self.send("Target.attachToTarget", flatten=True, **target)

    def send(self, method, **params):
        self.count += 1
        self.process.stdin.write(json.dumps({"id": self.count, "method": method, "params": params} | self.session).encode() + b"\0")
        self.process.stdin.flush()
        while (reply := self.receive()).get("id") != self.count:
            pass
        assert "result" in reply, reply
        return reply["result"]

    def receive(self):
        message = bytearray()
        while (byte := self.process.stdout.read(1)) != b"\0":
            assert byte, "Chromium has gone"
            message += byte
        return json.loads(message)

    def evaluate(self, script):
        reply = self.send("Runtime.evaluate", expression=script, returnByValue=True)
        assert "exceptionDetails" not in reply, reply
        return reply["result"].get("value")


@contextlib.contextmanager
def open_tab():
    names = [os.environ.get("CHROME"), os.environ.get("CHROME_PATH"), "chrome-headless-shell", "chromium", "google-chrome"]
    program = next((name for name in names if name and shutil.which(name)), None) or sys.exit("Chromium wasn't found")
    with tempfile.TemporaryDirectory(ignore_cleanup_errors=True) as profile:
        # Chromium reads descriptor 3 and writes 4. It only opens our page, and its sandbox won't start as root.
        flags = ["--headless", "--no-sandbox", "--disable-background-networking", "--remote-debugging-pipe", f"--user-data-dir={profile}"]
        command = ["sh", "-c", 'exec "$@" 3<&0 4>&1 </dev/null >/dev/null 2>&1', "sh", program, *flags]
        with subprocess.Popen(command, stdin=subprocess.PIPE, stdout=subprocess.PIPE) as process:
            try:
                yield Tab(process)
            finally:
                process.terminate()
