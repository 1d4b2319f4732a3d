# Starts the built server, and calls its exports as the page would.
import contextlib, http.client, json, os, subprocess, sys, time, uuid

PORT = int(os.environ["PORT"])
LOGIN = {"email": "admin@example.com", "password": "a-long-password"}
cookie = ""


def call(name, status=200, /, **args):
    global cookie
    connection = http.client.HTTPConnection("127.0.0.1", PORT, timeout=60)
    headers = {
        "Content-Type": "application/json",
        "Origin": f"http://127.0.0.1:{PORT}",
        "Idempotency-Key": str(uuid.uuid4()),
        "Cookie": cookie,
    }
    connection.request("POST", f"/_calls/{name}", json.dumps(args), headers)
    reply = connection.getresponse()
    body = reply.read()
    connection.close()
    assert reply.status == status, (name, reply.status, body[:300])
    if name == "account/sign_in":
        cookie = "; ".join(line.split(";")[0] for line in reply.headers.get_all("Set-Cookie"))
    return json.loads(body)


# Serves the data in this folder, and kills the server at the end.
@contextlib.contextmanager
def running(folder):
    settings = {"DATA": folder, "ADMIN_EMAIL": LOGIN["email"], "ADMIN_PASSWORD": LOGIN["password"]}
    server = subprocess.Popen(
        [os.environ["PROGRAM"]], env=os.environ | settings, stderr=subprocess.DEVNULL
    )
    try:
        wait_for_port()
        yield
    finally:
        server.kill()
        server.wait()


def wait_for_port():
    for _ in range(300):
        try:
            return http.client.HTTPConnection("127.0.0.1", PORT).connect()
        except OSError:
            time.sleep(0.1)
    sys.exit("the server didn't start")
