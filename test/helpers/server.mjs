// Serves the built site on the loopback address, over a network that a page can break.
import { existsSync, readFileSync } from "node:fs";
import { createServer } from "node:http";
import { basename, extname, join } from "node:path";

const types = { ".html": "text/html", ".js": "text/javascript", ".svg": "image/svg+xml" };

// A page can ask for /network/down, /network/stalled or /network/up, which all pages then share. A
// request that has stalled gets no answer until /network/timeout makes it fail.
export function serveSite() {
  let network = "up";
  const stalled = [];
  const server = createServer((request, response) => {
    const path = new URL(request.url, "http://site").pathname;
    if (path === "/network/timeout") {
      for (const waiting of stalled.splice(0)) waiting.writeHead(504).end();
      return response.end();
    }

    if (path.startsWith("/network/")) {
      network = basename(path);
      return response.end();
    }

    if (network === "down") return response.destroy();
    if (network === "stalled") return stalled.push(response);

    // The page's content policy only lets it load scripts from its own site.
    const folder = path === "/recorder.js" ? import.meta.dirname : process.env.SITE;
    const file = join(folder, path === "/" ? "index.html" : path);
    if (!existsSync(file)) return response.writeHead(404).end();
    response.writeHead(200, { "content-type": types[extname(file)] ?? "text/plain" });
    response.end(readFileSync(file));
  });
  return new Promise((done) => server.listen(0, "127.0.0.1", () => done(server)));
}
