// Opens the built site in Chromium, for what a page test can't do: force colors and see pixels.
import { spawn } from "node:child_process";
import { once } from "node:events";
import { mkdtempSync, readFileSync, rmSync } from "node:fs";
import { createServer } from "node:http";
import { tmpdir } from "node:os";
import { extname, join } from "node:path";

const types = { ".html": "text/html", ".js": "text/javascript", ".svg": "image/svg+xml" };

function serve(request, response) {
  const path = request.url === "/" ? "/index.html" : request.url;
  try {
    const body = readFileSync(join(process.env.SITE, path));
    response.setHeader("content-type", types[extname(path)] ?? "text/plain").end(body);
  } catch {
    response.writeHead(404).end();
  }
}

// Returns a function that sends one DevTools command, and gives its result.
function connect(chromium) {
  const waiting = new Map();
  let count = 0, unread = "";
  chromium.stdio[4].setEncoding("utf8").on("data", text => {
    const messages = (unread + text).split("\0");
    unread = messages.pop();
    for (const message of messages.map(JSON.parse)) waiting.get(message.id)?.(message);
  });

  return async (method, params, sessionId) => {
    const id = ++count;
    chromium.stdio[3].write(JSON.stringify({ id, method, params, sessionId }) + "\0");
    const { result, error } = await new Promise(resolve => waiting.set(id, resolve));
    if (error) throw new Error(`${method}: ${error.message}`);
    return result;
  };
}

class Tab {
  constructor(send, address) { Object.assign(this, { send, address }); }

  // Calls a function in the page.
  async run(code, ...values) {
    const expression = `(${code})(...${JSON.stringify(values)})`;
    const { result, exceptionDetails } =
      await this.send("Runtime.evaluate", { expression, awaitPromise: true, returnByValue: true });
    if (exceptionDetails) throw new Error(exceptionDetails.exception.description);
    return result.value;
  }

  async waitFor(selector) {
    for (let tries = 0; tries < 600; tries++) {
      if (await this.run(wanted => !!document.querySelector(wanted), selector)) return;
      await new Promise(resolve => setTimeout(resolve, 50));
    }

    throw new Error(`The page never showed ${selector}.`);
  }

  async open(save, width) {
    await this.send("Emulation.setDeviceMetricsOverride", {
      width, height: 1200, deviceScaleFactor: 1, mobile: false,
    });
    await this.send("Page.navigate", { url: `${this.address}/icon.svg` });
    await this.waitFor("svg:root");
    await this.run(text => localStorage.setItem("cellar-to-attic", text), JSON.stringify(save));
    await this.send("Page.navigate", { url: this.address });
    await this.waitFor(".scene");
  }

  // The theme is "dark" or "light" for forced colors, or "ordinary".
  async setTheme(theme) {
    await this.send("Emulation.setEmulatedMedia", { features: [
      { name: "forced-colors", value: theme === "ordinary" ? "none" : "active" },
      { name: "prefers-color-scheme", value: theme === "light" ? "light" : "dark" },
      { name: "prefers-reduced-motion", value: "reduce" },
    ] });
  }

  // Presses the controls that have these labels.
  async press(...labels) {
    for (const label of labels) {
      await this.run(async wanted => {
        [...document.querySelectorAll("button, label")]
          .find(control => (control.ariaLabel ?? control.textContent.trim()) === wanted)
          .click();
        await new Promise(requestAnimationFrame);
      }, label);
    }
  }

  // Returns a picture of an element and the 3 px around it, as a PNG in base64.
  async picture(selector) {
    const clip = await this.run(wanted => {
      for (const animation of document.getAnimations()) animation.finish();
      const box = document.querySelector(wanted).getBoundingClientRect();
      const [x, y, width, height] =
        [box.x + scrollX - 3, box.y + scrollY - 3, box.width + 6, box.height + 6].map(Math.round);
      return { x, y, width, height, scale: 1 };
    }, selector);
    return (await this.send("Page.captureScreenshot", { clip })).data;
  }

  // Returns how many pixels have colors that are far apart in the two pictures.
  difference(first, second) {
    return this.run(async (...pictures) => {
      const images = await Promise.all(pictures.map(text =>
        createImageBitmap(new Blob([Uint8Array.from(atob(text), char => char.charCodeAt(0))]))
      ));
      const { width, height } = images[0];
      const [a, b] = images.map(image => {
        const context = new OffscreenCanvas(width, height).getContext("2d");
        context.drawImage(image, 0, 0);
        return context.getImageData(0, 0, width, height).data;
      });
      let count = 0;
      for (let at = 0; at < a.length; at += 4) {
        if ([0, 1, 2].some(channel => Math.abs(a[at + channel] - b[at + channel]) >= 96)) count++;
      }

      return count;
    }, first, second);
  }
}

export async function withTab(steps) {
  const server = createServer(serve).listen(0, "127.0.0.1");
  await once(server, "listening");
  const profile = mkdtempSync(join(tmpdir(), "cellar-to-attic-"));
  const flags = ["--headless", "--mute-audio", "--remote-debugging-pipe", `--user-data-dir=${profile}`];
  if (process.env.STET_NO_BROWSER_SANDBOX === "1") flags.push("--no-sandbox");
  const chromium = spawn(process.env.CHROME_PATH ?? "chromium", flags, {
    stdio: ["ignore", "ignore", "ignore", "pipe", "pipe"],
    env: { ...process.env, TMPDIR: profile },
    detached: true,
  });
  const closed = once(chromium, "close");
  const send = connect(chromium);
  const play = async () => {
    const { targetId } = await send("Target.createTarget", { url: "about:blank" });
    const { sessionId } = await send("Target.attachToTarget", { targetId, flatten: true });
    const address = `http://127.0.0.1:${server.address().port}`;
    await steps(new Tab((method, params) => send(method, params, sessionId), address));
  };

  try {
    await Promise.race([play(), closed.then(() => { throw new Error("Chromium stopped."); })]);
  } finally {
    // Its helper processes go with it, or they could still be writing as the profile is removed.
    if (chromium.exitCode === null && chromium.pid) process.kill(-chromium.pid, "SIGKILL");
    await closed;
    server.close();
    rmSync(profile, { recursive: true, force: true, maxRetries: 5 });
  }
}
