"""Both services of PROTOCOL.md in one small server, which notes any rule that's broken.

To try the program by hand: python3 test/services.py PLAN PORT
"""
import collections
import http.server
import json
import sys
import threading
import time
import urllib.parse


class Site:
    def __init__(self, plan, copy_seconds):
        self.limits = {host["name"]: host["copy_limit"] for host in plan["hosts"]}
        self.relies_on = {service["name"]: service.get("relies_on", []) for service in plan["services"]}
        self.volumes = {volume["name"]: volume for volume in plan["volumes"]}
        self.copy_seconds = copy_seconds
        self.pauses = collections.defaultdict(set)  # each service's pause IDs
        self.down = collections.defaultdict(set)  # each ID's paused services, if it has any
        self.most_groups_down = 0
        self.leases = {}  # when each one runs out
        self.snapshots = set()
        self.copies = collections.defaultdict(dict)  # when each of a host's copies ends
        self.copied = set()
        self.deleted = set()
        self.broken_rules = []
        self.unanswered = None  # A PUT to a path that begins with this works, but gets no answer.
        self.hung_hosts = set()  # A call about a copy on one of these works, but gets no answer.
        self.lock = threading.Lock()

    def paused(self):
        with self.lock:
            return sorted(service for service, ids in self.pauses.items() if ids)

    def check(self, holds, message):
        if not holds:
            self.broken_rules.append(message)

    def carry_out(self, method, path, body):
        """Returns the state to report, or the status of a refusal."""
        now = time.monotonic()
        if method == "DELETE":
            self.deleted.add(tuple(path))
        elif tuple(path[:4]) in self.deleted:
            return 410

        match [method, *path]:
            case ["PUT", "services", name, "pauses", id] if name in self.relies_on:
                self.check(not any(self.pauses[needed] for needed in self.relies_on[name]), f"{name} paused late")
                self.pauses[name].add(id)
                self.down[id].add(name)
                self.most_groups_down = max(self.most_groups_down, len(self.down))
                return "paused"
            case ["DELETE", "services", name, "pauses", id]:
                if id in self.pauses[name]:
                    self.check(not any(self.pauses[needed] for needed in self.relies_on[name]), f"{name} resumed early")
                    self.pauses[name].remove(id)
                    self.down[id].remove(name)
                    if not self.down[id]:
                        del self.down[id]
                return "resumed"
            case ["PUT", "leases", id]:
                self.leases.setdefault(id, now + json.loads(body)["seconds"])
                return "open"
            case ["DELETE", "leases", id]:
                self.leases.pop(id, None)
                return "ended"
            case ["PUT", "volumes", name, "snapshots", id] if name in self.volumes:
                if (name, id) not in self.snapshots:
                    if now >= self.leases.get(id, now):
                        return 410
                    writers = self.volumes[name]["writers"]
                    self.check(all(self.pauses[writer] for writer in writers), f"{name} was being written")
                    self.snapshots.add((name, id))
                return "taken"
            case ["PUT", "volumes", name, "snapshots", id, "copy"] if (name, id) in self.snapshots:
                host = self.volumes[name]["host"]
                copies = self.copies[host]
                if (name, id) not in copies:
                    self.check(sum(end > now for end in copies.values()) < self.limits[host], f"{host} overloaded")
                    copies[name, id] = now + self.copy_seconds
                if now < copies[name, id]:
                    return "running"
                self.copied.add(name)
                return "done"
            case ["DELETE", "volumes", name, "snapshots", id]:
                if (name, id) in self.snapshots:
                    self.snapshots.remove((name, id))
                    self.copies[self.volumes[name]["host"]].pop((name, id), None)
                return "deleted"
        return 404


class Handler(http.server.BaseHTTPRequestHandler):
    protocol_version = "HTTP/1.1"
    disable_nagle_algorithm = True

    def do_PUT(self):
        site = self.server.site
        body = self.rfile.read(int(self.headers.get("Content-Length", 0)))
        path = [urllib.parse.unquote(part) for part in self.path.split("/")[1:]]
        with site.lock:
            outcome = site.carry_out(self.command, path, body)
        if path[4:] == ["copy"] and site.volumes[path[1]]["host"] in site.hung_hosts:
            return
        if self.command == "PUT" and site.unanswered and self.path.startswith(site.unanswered):
            return

        status, reply = (outcome, {}) if isinstance(outcome, int) else (200, {"state": outcome})
        encoded = json.dumps(reply).encode()
        self.send_response(status)
        self.send_header("Content-Length", str(len(encoded)))
        self.end_headers()
        self.wfile.write(encoded)

    do_DELETE = do_PUT

    def log_message(self, *_):
        pass


class Server(http.server.ThreadingHTTPServer):
    request_queue_size = 128

    def __init__(self, port, site):
        super().__init__(("127.0.0.1", port), Handler)
        self.site = site

    def handle_error(self, request, address):
        # The runner hangs up whenever it's killed, or gives up on a call.
        if not isinstance(sys.exc_info()[1], ConnectionError):
            super().handle_error(request, address)


if __name__ == "__main__":
    with open(sys.argv[1]) as plan_file:
        Server(int(sys.argv[2]), Site(json.load(plan_file), copy_seconds=3)).serve_forever()
