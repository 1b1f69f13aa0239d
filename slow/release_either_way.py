#!/usr/bin/env python3
"""Releases a clean copy of HEAD as README.md says, and tries who can get an account on it.

It does that once by invitation only and once open to anyone, or just in the way that's named
("invited" or "open"). Each release runs every proof and test, so this takes several minutes.
"""
import contextlib, http.cookiejar, json, os, pathlib, re, socket, subprocess, sys, tempfile, time
import urllib.error, urllib.request, uuid

PROJECT = pathlib.Path(__file__).resolve().parent.parent
PASSWORD = "a-password-for-this-script"


def release(folder, anyone_may_join):
    subprocess.run(["git", "clone", "--quiet", PROJECT, folder], check=True)
    setting = folder / "share/joining.stet"
    value = "true" if anyone_may_join else "false"
    setting.write_text(re.sub(r"(anyone_may_join = )\w+", rf"\g<1>{value}", setting.read_text()))
    command = ["stet", "release", "--verify", "--target", "x86_64-linux-gnu"]
    subprocess.run(command, cwd=folder, check=True)


class Site:
    def __init__(self, url, log):
        self.url, self.log = url, log

    def logged(self, pattern):
        for _ in range(300):
            if found := re.search(pattern, self.log.read_text()):
                return found[1]
            time.sleep(0.1)
        raise AssertionError(f"nothing like {pattern} is in the log:\n{self.log.read_text()}")

    def mailed_code(self, address):
        return self.logged(rf'to "{address}".*\n.*mail: +(?:"[^"#]*#)?([\w-]+)')

    def browser(self):
        """Returns a function that makes a call with this browser's cookies, and gives its status."""
        cookies = urllib.request.HTTPCookieProcessor(http.cookiejar.CookieJar())
        opener = urllib.request.build_opener(urllib.request.ProxyHandler({}), cookies)

        def call(export, **arguments):
            headers = {"content-type": "application/json", "idempotency-key": str(uuid.uuid4())}
            body = json.dumps(arguments).encode()
            request = urllib.request.Request(f"{self.url}/_calls/{export}", body, headers)
            try:
                return opener.open(request, timeout=30).status
            except urllib.error.HTTPError as refusal:
                return refusal.code

        return call


@contextlib.contextmanager
def serving(folder):
    with socket.socket() as probe:
        probe.bind(("127.0.0.1", 0))
        port = probe.getsockname()[1]
    site = Site(f"http://127.0.0.1:{port}", folder / "server.log")
    settings = dict(
        PORT=str(port), DATA=str(folder / "data"), SITE_URL=site.url,
        SMTP="log", MAIL_FROM="choir@example.com",
        ADMIN_EMAIL="admin@example.com", ADMIN_PASSWORD=PASSWORD,
    )
    with site.log.open("w") as log:
        server = subprocess.Popen(folder / "out/main", env=os.environ | settings, stdout=log, stderr=log)
    try:
        site.logged(r"(ready) \d+")
        yield site
    finally:
        server.terminate()
        server.wait()


def try_accounts(site, anyone_may_join):
    visitor, admin, ann = site.browser(), site.browser(), site.browser()
    details = dict(email="vi@example.com", password=PASSWORD)
    if anyone_may_join:
        assert visitor("account/join", name="Vi", code=None, **details) == 200
        code = site.mailed_code("vi@example.com")
        assert visitor("account/join", name="Vi", code=code, **details) == 200
        assert visitor("choirs/found", title="Wrens") == 200
    else:
        assert visitor("account/join", name="Vi", code=None, **details) == 403
        assert visitor("account/join", name="Vi", code="123456", **details) == 403
        assert visitor("reset/send_link", email="vi@example.com") == 200
        assert visitor("people/invite", name="Vi", email="vi@example.com", role="member") == 401
        assert visitor("account/sign_in", **details) != 200
        assert visitor("choirs/found", title="Wrens") == 401

    assert admin("account/sign_in", email="admin@example.com", password=PASSWORD) == 200
    assert admin("people/invite", name="Ann", email="Ann@example.com", role="member") == 200
    code = site.mailed_code("Ann@example.com")
    assert ann("reset/set_password", code=code, password=PASSWORD) == 200
    assert ann("account/sign_in", email="ann@example.com", password=PASSWORD) == 200
    assert ann("choirs/found", title="Larks") == 200
    assert ('to "vi@example.com"' in site.log.read_text()) == anyone_may_join


if __name__ == "__main__":
    for way in sys.argv[1:] or ["invited", "open"]:
        anyone_may_join = {"invited": False, "open": True}[way]
        with tempfile.TemporaryDirectory() as scratch:
            folder = pathlib.Path(scratch) / "choir"
            release(folder, anyone_may_join)
            with serving(folder) as site:
                try_accounts(site, anyone_may_join)
        print(f"{way}: released, and the right people get accounts")
