# patchdraw
Draws lines and upright ellipses into any rectangular patch of a pixel buffer, with exactly the pixels that a full redraw would put there.
