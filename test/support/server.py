"""Runs the built server, in the folder and at the port that `stet test --scripts` gives a script."""
import json
import os
import subprocess

PORT = int(os.environ["PORT"])
SERVER = ("127.0.0.1", PORT)
VERDICT_ROOM = 100_000


def zone_entry(name, **settings):
    """A zone as the config lists it. Unless the settings say otherwise, 127.0.0.1 may update it."""
    return {"name": name, "name_servers": ["ns.test"], "contact": "ops.test",
            "allow_updates": ["127.0.0.1/32"], **settings}


def command_for(config, host="127.0.0.1"):
    """Writes the config, and returns the command that starts the server with it."""
    with open("zones.json", "w") as file:
        json.dump(config, file)
    flags = ["--listen", f"{host}:{PORT}", "--config", "zones.json", "--data", "data"]
    return [os.environ["PROGRAM"], *flags]


def run_with_bad_config(config):
    result = subprocess.run(command_for(config), capture_output=True)
    assert result.returncode == 2
    return result


def log():
    with open("server.log") as file:
        return file.read()


class Server:
    def __init__(self, config, host="127.0.0.1"):
        self.config, self.host = config, host

    def __enter__(self):
        self.start()
        return self

    def __exit__(self, *_):
        self.kill()
        # A panic ends only its message's task, so the log is the one sign of it.
        logged = log()
        for sign in ("task stopped", "panic"):
            assert sign not in logged, logged[logged.index(sign):][:500]

    def start(self):
        with open("server.log", "a") as file:
            self.process = subprocess.Popen(
                command_for(self.config, self.host), stdout=subprocess.PIPE, stderr=file)
        assert self.process.stdout.readline().startswith(b"listening")

    def kill(self):
        self.process.kill()
        self.process.wait()

    def restart(self, config=None):
        """Kills it, and starts it on the same data, with another config if one is given."""
        self.kill()
        self.config = config or self.config
        self.start()

    def expect_clean_stop(self, seconds):
        self.process.terminate()
        assert self.process.wait(seconds) == 0
