#!/usr/bin/env python3
# Fills the built server with logs of 99 planks, and times a top of the greatest width, and repricing.
import json, os, re, subprocess, sys, tempfile, time, urllib.error, urllib.request, uuid
from concurrent.futures import ThreadPoolExecutor

LOGS = int(sys.argv[1]) if len(sys.argv) > 1 else 50
URL = os.environ["URL"]


class Client:
    cookie = ""

    def call(self, name, /, **arguments):
        headers = {
            "Content-Type": "application/json",
            "Idempotency-Key": str(uuid.uuid4()),
            "Origin": URL,
            "Cookie": self.cookie,
        }
        request = urllib.request.Request(f"{URL}/_calls/{name}", json.dumps(arguments).encode(), headers)
        with urllib.request.urlopen(request, timeout=60) as reply:
            if cookies := reply.headers.get_all("Set-Cookie"):
                self.cookie = "; ".join(cookie.split(";")[0] for cookie in cookies)
            return json.loads(reply.read() or "null")

    def is_refused(self, name, /, **arguments):
        try:
            self.call(name, **arguments)
        except urllib.error.HTTPError as refusal:
            return refusal.code == 400
        return False

    # Takes the best of three, since other tests share the machine.
    def timed(self, name, /, **arguments):
        times = []
        for _ in range(3):
            start = time.monotonic()
            result = self.call(name, **arguments)
            times.append(time.monotonic() - start)
        print(f"{name}: {min(times):.3f} s")
        assert LOGS > 50 or min(times) < 1, f"{name} took over a second"
        return result


def eventually(attempt):
    for _ in range(300):
        try:
            return attempt()
        except (OSError, IndexError):
            time.sleep(0.1)
    return attempt()


def sized(*inches):
    return {side: str(n) for side, n in zip(["length", "width", "thickness"], inches)}


def numbers(planks):
    return [plank["number"] for plank in planks]


def check(output):
    buyer, eli = Client(), Client()
    eventually(lambda: buyer.call("account/sign_in", email="admin@example.com", password="a-password"))
    joining = {"name": "Eli", "email": "eli@example.com", "password": "a-password"}
    eli.call("account/join", **joining, code=None)
    code = eventually(lambda: re.findall(r"mail: +(\w+-\w+-\w+)\n", open(output).read())[0])
    eli.call("account/join", **joining, code=code)

    def offer_log(mark):
        log_id = eli.call("logs/add", details={"mark": f"L{mark}", "wood": "walnut"})
        for n in range(1, 100):
            plank = {"number": n, "size": sized(96, 4 + n / 8, 2), "price": f"{30 + n}.00"}
            eli.call("planks/offer", log_id=log_id, plank=plank)
        return log_id

    with ThreadPoolExecutor(8) as pool:
        log_id = list(pool.map(offer_log, range(LOGS)))[0]
    wide = {"title": "Wide", "wood": "walnut", "size": sized(72, 96, 1.5)}
    top_id = [buyer.call("tops/post", top=wide) for _ in range(20)][0]

    sets = buyer.timed("tops/compare", id=top_id)["sets"]
    assert [numbers(it["set"]["planks"]) for it in sets] == (
        [[99, 98, 97, 96, 95, 86, 1]] * LOGS + [[99, 98, 97, 96, 95, 94, 93]] * LOGS
    )
    buyer.timed("tops/list")
    buyer.timed("tops/for_log", log_id=log_id)

    shown = eli.timed("repricing/preview", log_id=log_id, rate="6.00")
    for rate in [None, "", 0, -5, 7.255, 1000.01]:
        assert eli.is_refused("repricing/preview", log_id=log_id, rate=rate)
        assert eli.is_refused("repricing/confirm", seen=shown | {"rate": rate})
    eli.call("repricing/confirm", seen=shown)
    assert [it["price"] for it in eli.call("logs/one", id=log_id)["on_offer"]] == list(range(33, 132))

    # A preview whose old prices are its new ones can be confirmed again and again.
    eli.timed("repricing/confirm", seen=eli.call("repricing/preview", log_id=log_id, rate="6.00"))

    choices = buyer.timed("tops/choices", id=top_id, log_id=log_id)
    log = choices["log"]
    whole_log = {"log_id": log_id, "sawyer": "Eli", "log": log["details"], "planks": log["on_offer"]}
    buyer.call("orders/accept", seen={"top_id": top_id, "top": choices["top"], "set": whole_log})
    assert numbers(buyer.call("orders/one", top_id=top_id)["set"]["planks"]) == list(range(99, 0, -1))


with tempfile.TemporaryDirectory() as folder, open(f"{folder}/output", "w") as output:
    settings = {
        "DATA": f"{folder}/data",
        "ADMIN_EMAIL": "admin@example.com",
        "ADMIN_PASSWORD": "a-password",
        "SMTP": "log",
    }
    server = subprocess.Popen([os.environ["PROGRAM"]], env=os.environ | settings, stdout=output, stderr=output)
    try:
        check(output.name)
    except urllib.error.HTTPError as refusal:
        sys.exit(f"{refusal.url}: {refusal.code} {refusal.read().decode()}")
    finally:
        server.terminate()
        server.wait()
