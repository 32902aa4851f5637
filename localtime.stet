// Converts lists of timestamps between universal and local time.

pub module

part business_hours, wall_clock

import time
import ./timeline
