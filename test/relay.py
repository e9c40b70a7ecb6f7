"""A mail relay on the loopback address, which keeps what it accepts. It ends with its script."""
import email
import email.policy
import socketserver
import sys
import threading
import time


class Session(socketserver.StreamRequestHandler):
    def say(self, reply):
        self.wfile.write(f"{reply}\r\n".encode())

    def handle(self):
        self.say("220 ready")
        for line in self.rfile:
            verb = line[:4].upper()
            if verb == b"RCPT":
                address = line.decode().partition("<")[2].partition(">")[0]
                if address in self.server.full_mailboxes:
                    self.say("552 5.2.2 mailbox full")
                    continue
            elif verb == b"DATA":
                self.say("354 go on")
                message = b"".join(iter(self.rfile.readline, b".\r\n"))
                self.server.mails.append((address, email.message_from_bytes(message, policy=email.policy.default)))
            self.say("221 bye" if verb == b"QUIT" else "250 ok")


class Relay(socketserver.ThreadingTCPServer):
    daemon_threads = True

    def __init__(self):
        super().__init__(("127.0.0.1", 0), Session)
        self.mails, self.full_mailboxes = [], set()
        self.settings = {"SMTP": f"127.0.0.1:{self.server_address[1]}", "MAIL_FROM": "app@example.com", "SITE_URL": "https://app.example"}
        threading.Thread(target=self.serve_forever, daemon=True).start()

    def handle_error(self, request, client_address):
        """The scripts kill the server, which cuts its connection."""
        if not isinstance(sys.exc_info()[1], ConnectionError):
            super().handle_error(request, client_address)

    def await_mail(self, address, subject):
        """Returns the text of the first mail to this address whose subject has these words."""
        for _ in range(600):
            for to, message in self.mails:
                if to == address and subject in message["subject"]:
                    return message.get_content()
            time.sleep(0.05)
        raise TimeoutError(f"{address} got no mail about {subject}")
