# Robot Parts Print Spool

A TCP server that packs a robotics club's parts onto its 3D printers' beds.

    stet build
    STUDENTS=ann:TOKEN PRINTERS=prusa:OTHER-TOKEN tmp/main --listen 127.0.0.1:7000 --data data
