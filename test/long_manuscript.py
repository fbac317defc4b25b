#!/usr/bin/env python3
"""Checks a thesis-sized passage in the built page, in a real browser, and prints how long it took."""
import functools, http.server, json, os, queue, shutil, signal, subprocess, sys, tempfile, threading

DRIVER = """<!doctype html><meta charset="utf-8"><iframe src="/" width="1300" height="800"></iframe><script>
const paragraph = "Ratings were analysed in the way that the registered plan describes. ".repeat(12)
  + "They rose (M = 5.19, n = 28), F(1.45, 40.60) = 5.20, p = .017, as did recall, t(54) = 1.79, p = .03, "
  + "and choice, χ²(2) = 7.52, p = .02, but not speed, r(82) = .11, p = .32.\\n\\n";

onload = async () => {
  const page = frames[0].document, seconds = {};
  const pause = () => new Promise(done => setTimeout(done, 5));
  const find = async selector => {
    while (!page.querySelector(selector)) await pause();
    return page.querySelector(selector);
  };
  const click = async (name, target, outcome) => {
    const element = await find(target), start = performance.now();
    element.click();
    (await find(outcome)).getBoundingClientRect();
    seconds[name] = Math.round(performance.now() - start) / 1000;
  };

  const field = await find("textarea");
  field.value = paragraph.repeat(200);
  field.dispatchEvent(new frames[0].Event("input", { bubbles: true }));
  await click("check", "button.primary:enabled", "#result-1000");
  await click("open", "#result-1", "#working");
  await click("confirm", ".question button", "#result-1.is-flagged");
  const count = () => [...page.querySelectorAll(".tallies strong")].map(tally => tally.textContent);
  const tallies = count();

  await click("close", "[aria-label='Close the working']", ".overview:not([hidden])");
  await click("confirm all", ".offer button", "#result-996.is-flagged");
  const confirmed = count();
  await click("take back", ".said button", "#result-996.is-waiting");

  await click("open a test", "#result-3", ".method select");
  const method = await find(".method select");
  method.value = "up_to_bonferroni";
  for (const kind of ["input", "change"]) method.dispatchEvent(new frames[0].Event(kind, { bubbles: true }));
  await find(".fields input");
  await click("list the others", "#sharing", ".picker");
  await click("tick", ".picker .row button", ".picker .primary:enabled");
  await click("share", ".picker .primary", "#sharing[aria-expanded=false]");
  const named = [...page.querySelectorAll(".results small")].filter(row => row.textContent.includes("Holm"));
  fetch("/report", { method: "POST", body: JSON.stringify({ seconds, tallies, confirmed, after: count(), named: named.length }) });
};
</script>"""

reports = queue.Queue()


class Handler(http.server.SimpleHTTPRequestHandler):
    def do_GET(self):
        if self.path != "/driver":
            return super().do_GET()
        self.send_response(200)
        self.send_header("Content-Type", "text/html")
        self.end_headers()
        self.wfile.write(DRIVER.encode())

    def do_POST(self):
        reports.put(json.loads(self.rfile.read(int(self.headers["Content-Length"]))))

    def log_message(self, *_):
        pass


chromium = os.environ.get("CHROME_PATH") or shutil.which("chromium")
if not chromium:
    with open(os.environ["SKIP_FILE"], "w") as skip:
        skip.write("Chromium wasn't found.")
    sys.exit()

handler = functools.partial(Handler, directory=os.environ["SITE"])
server = http.server.ThreadingHTTPServer(("127.0.0.1", 0), handler)
threading.Thread(target=server.serve_forever, daemon=True).start()

with tempfile.TemporaryDirectory(ignore_cleanup_errors=True) as profile:
    flags = ["--headless", "--no-sandbox", "--disable-background-networking", f"--user-data-dir={profile}"]
    browser = subprocess.Popen(
        [chromium, *flags, f"http://127.0.0.1:{server.server_port}/driver"],
        stdout=subprocess.DEVNULL, stderr=subprocess.DEVNULL, start_new_session=True,
    )
    try:
        report = reports.get(timeout=120)
    finally:
        os.killpg(browser.pid, signal.SIGTERM)
        browser.wait()

print(report)
assert report["tallies"] == ["201", "199", "200", "400"]
assert report["confirmed"] == ["400", "0", "200", "400"]

# The first average keeps its own Yes when the rest are taken back.
# The t tests' p-values are too small for any adjustment. The table's first page has five of them.
assert report["after"] == report["tallies"] and report["named"] == 5
