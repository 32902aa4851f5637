// Converts lists of timestamps between universal and local time.

pub module

part wall_clock

import time
