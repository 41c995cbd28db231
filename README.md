# slate

Lets camera, tracking and sound recorders that are started separately agree on one take name.
