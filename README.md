# Amplified Fiber Link

A TCP server that plays a main and a spare optical route between two data centers, for rehearsing maintenance.

    stet build
    tmp/main --listen 127.0.0.1:7400

Connect to it and send `help` for the commands.
