#!/usr/bin/env python3
"""Fills the built server with years of storms, checks that it's still right, and prints how fast."""
import http.client, json, os, subprocess, sys, time

SETTINGS, CHANGES_EACH = 300, 10
INCIDENTS = int(sys.argv[1]) if sys.argv[1:] else 200
ADMIN = {"email": "admin@example.com", "password": "a-long-test-password"}


class Client:
    def __init__(self, port):
        self.connection = http.client.HTTPConnection("127.0.0.1", port, timeout=60)
        self.headers = {"content-type": "application/json", "origin": f"http://127.0.0.1:{port}"}

    def call(self, export, **arguments):
        self.connection.request("POST", f"/_calls/{export}", json.dumps(arguments), self.headers)
        reply = self.connection.getresponse()
        body = reply.read()
        assert reply.status < 300, (export, reply.status, body)
        if cookies := reply.headers.get_all("set-cookie"):
            self.headers["cookie"] = "; ".join(cookie.split(";")[0] for cookie in cookies)
        return json.loads(body) if body else None


def signed_in(port):
    for _ in range(300):
        try:
            client = Client(port)
            client.call("account/sign_in", **ADMIN)
            return client
        except ConnectionRefusedError:
            time.sleep(0.1)
    sys.exit("The server didn't start.")


def fill(client):
    """Every storm ends, and nobody puts anything back."""
    ids = [
        client.call("catalog/add", details={"name": f"Setting {n}", "system": "SCADA"}, normal="On")
        for n in range(SETTINGS)
    ]
    for n in range(INCIDENTS):
        storm = client.call("incidents/open", details={"title": f"Storm {n}"})
        for i in range(CHANGES_EACH):
            setting = ids[(n * CHANGES_EACH + i) % SETTINGS]
            client.call("changes/log", incident_id=storm, setting_id=setting, value=f"Level {n}")
        client.call("incidents/end", seen=client.call("incidents/one", id=storm)["version"])


def timed(client, export, **arguments):
    started = time.monotonic()
    result = client.call(export, **arguments)
    print(f"{export}: {(time.monotonic() - started) * 1000:.0f} ms")
    return result


def check(client):
    due = timed(client, "overview/get")["due"]
    assert len(due) == SETTINGS and all(setting["proper"] == "On" for setting in due)
    assert len(timed(client, "incidents/one", id=INCIDENTS)["plan"]["restore"]) == CHANGES_EACH
    assert timed(client, "history/search", query={"search": "level"})["total"] == INCIDENTS * CHANGES_EACH
    timed(client, "restoring/confirm", shown=due[0]["step"])
    assert len(client.call("overview/get")["due"]) == SETTINGS - 1

    step = due[0]["step"]
    assert len(timed(client, "confirmations/latest")) == 1
    timed(client, "confirmations/withdraw", setting_id=step["setting_id"], revision=step["revision"])
    listed = client.call("overview/get")["due"]
    assert len(listed) == SETTINGS and listed[0]["cause"] == due[0]["cause"]


def let_go(client):
    """One last storm changes every setting, releases one, and hands that to the repairs."""
    storm, repairs = (client.call("incidents/open", details={"title": it}) for it in ["Last", "Repairs"])
    for setting in client.call("catalog/list"):
        client.call("changes/log", incident_id=storm, setting_id=setting["id"], value="Off")

    held = timed(client, "incidents/one", id=storm)["holds"]["held"]
    assert len(held) == SETTINGS
    holding = held[0]["holding"]
    setting = holding["setting_id"]
    timed(client, "holds/release", seen=holding)
    assert [it["id"] for it in client.call("overview/get")["due"]] == [setting]

    [released] = timed(client, "catalog/one", id=setting)["holds"]["released"]
    timed(client, "holds/undo_release", incident_id=storm, setting_id=setting, revision=released["revision"])
    timed(client, "holds/hand_over", seen=holding, receiver_id=repairs)
    client.call("incidents/end", seen=client.call("incidents/one", id=storm)["version"])
    overview = client.call("overview/get")
    assert len(overview["due"]) == SETTINGS - 1 and [it["id"] for it in overview["needed"]] == [setting]


def confirm_all(client):
    """All that the last storm left is put back with one press."""
    steps = [it["step"] for it in client.call("overview/get")["due"]]
    restored = {"filter": "kind:restored"}
    earlier = client.call("history/search", query=restored)["total"]
    timed(client, "restoring/confirm_all", system="SCADA", shown=steps)
    assert client.call("overview/get")["due"] == []
    assert client.call("history/search", query=restored)["total"] == earlier + SETTINGS - 1


settings = {"ADMIN_EMAIL": ADMIN["email"], "ADMIN_PASSWORD": ADMIN["password"]}
server = subprocess.Popen([os.environ["PROGRAM"]], env=os.environ | settings, stderr=subprocess.DEVNULL)
try:
    supervisor = signed_in(int(os.environ["PORT"]))
    fill(supervisor)
    check(supervisor)
    let_go(supervisor)
    confirm_all(supervisor)
finally:
    server.terminate()
    server.wait()
