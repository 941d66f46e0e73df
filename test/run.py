#!/usr/bin/env python3
"""Drives the built server over real sockets, with OSC that's encoded without any of its code."""
import os
import socket
import struct
import subprocess

PORT = int(os.environ["PORT"])


def string(text):
    return text.encode() + bytes(4 - len(text) % 4)


def message(address, *arguments):
    tags, values = ",", b""
    for argument in arguments:
        tag = {int: "i", float: "f", str: "s"}[type(argument)]
        tags += tag
        values += string(argument) if tag == "s" else struct.pack(">" + tag, argument)
    return string(address) + string(tags) + values


def connect():
    painter = socket.socket(socket.AF_INET, socket.SOCK_DGRAM)
    painter.settimeout(20)
    painter.connect(("127.0.0.1", PORT))
    return painter


def ask(painter, packet):
    painter.send(packet)
    return painter.recv(65536)


def check_reading_back(painter):
    painter.send(message("/projector/left/position", 120, -4.5))
    reply = ask(painter, message("/projector/left/position"))
    assert reply == message("/projector/left/position", 120.0, -4.5), reply


def run(names, check):
    command = [os.environ["PROGRAM"], "--listen", f"127.0.0.1:{PORT}", *names]
    with subprocess.Popen(command, stdout=subprocess.PIPE) as server, connect() as painter:
        try:
            assert server.stdout.readline().startswith(b"listening on")
            check(painter)
            server.terminate()
            assert server.wait(20) == 0
        finally:
            server.kill()


run(["left", "right"], check_reading_back)
