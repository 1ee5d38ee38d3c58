#!/usr/bin/env python3
"""No pinch on a trackpad zooms the built page. A page test has no step for such a pinch."""
import functools, http.server, json, os, shutil, signal, subprocess, sys, tempfile, threading, time

signal.signal(signal.SIGALRM, lambda *_: sys.exit("timed out"))
signal.alarm(120)


class Files(http.server.SimpleHTTPRequestHandler):
    def log_message(self, *_):
        pass


def read_byte():
    return browser.stdout.read(1) or sys.exit("Chromium has gone")


def send(method, session=None, **params):
    """Makes one call of Chromium's DevTools protocol, and skips any events before its reply."""
    call = {"id": 1, "method": method, "params": params}
    if session:
        call["sessionId"] = session
    browser.stdin.write(json.dumps(call).encode() + b"\0")
    browser.stdin.flush()
    while True:
        message = json.loads(b"".join(iter(read_byte, b"\0")))
        if "id" in message:
            assert "error" not in message, message
            return message["result"]


def ask(script):
    return send("Runtime.evaluate", tab, expression=script)["result"].get("value")


def wait_for(selector):
    while not ask(f"document.querySelector('{selector}') != null"):
        time.sleep(0.1)


def pinch_down_the_window():
    for y in range(8, 664, 48):
        send("Input.synthesizePinchGesture", tab, x=195, y=y, scaleFactor=2, gestureSourceType="mouse")
        assert ask("visualViewport.scale") == 1, f"a pinch at (195, {y}) zoomed the page"


files = functools.partial(Files, directory=os.environ["SITE"])
server = http.server.ThreadingHTTPServer(("127.0.0.1", 0), files)
threading.Thread(target=server.serve_forever, daemon=True).start()

with tempfile.TemporaryDirectory(ignore_cleanup_errors=True) as profile:
    # The protocol's pipes are files 3 and 4.
    browser = subprocess.Popen(
        ["sh", "-c", 'exec "$@" 3<&0 4>&1 </dev/null >/dev/null 2>&1', "sh",
         os.environ.get("CHROME_PATH") or shutil.which("chromium"),
         "--headless", "--no-sandbox", "--remote-debugging-pipe", f"--user-data-dir={profile}"],
        stdin=subprocess.PIPE, stdout=subprocess.PIPE)
    try:
        target = send("Target.createTarget", url="about:blank")["targetId"]
        tab = send("Target.attachToTarget", targetId=target, flatten=True)["sessionId"]
        send("Emulation.setDeviceMetricsOverride", tab,
             width=390, height=664, deviceScaleFactor=1, mobile=False)
        send("Page.navigate", tab, url=f"http://127.0.0.1:{server.server_port}/?winter=13")
        wait_for(".controls")
        pinch_down_the_window()
        ask("document.querySelector('[aria-label=Help]').click()")
        wait_for("dialog")
        pinch_down_the_window()
    finally:
        browser.terminate()
        browser.wait()
