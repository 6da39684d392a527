# shapes
A heap of dynamic objects for a scripting engine, with a collector for the shapes that they share.
