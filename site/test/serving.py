"""Serves the built site on the loopback address, for the scripts beside this."""
import functools
import http.server
import os
import signal
import threading

SECONDS_ALLOWED = 180


class Site(http.server.SimpleHTTPRequestHandler):
    def log_message(self, *_):
        pass


def serve(kind=Site):
    """Starts a server and the script's time limit. Gives the address, with no slash at its end."""
    signal.alarm(SECONDS_ALLOWED)  # Chromium ends by itself when its pipe closes.
    handler = functools.partial(kind, directory=os.environ["SITE"])
    server = http.server.ThreadingHTTPServer(("127.0.0.1", 0), handler)
    threading.Thread(target=server.serve_forever, daemon=True).start()
    return f"http://127.0.0.1:{server.server_port}"
