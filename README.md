# Blade Resin Infusion

A TCP server that simulates the vacuum infusion of a wind turbine blade.

    stet build
    tmp/main --listen 127.0.0.1:9000
