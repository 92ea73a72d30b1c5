release 1.1
memory 24

u8 last_release = 0
u16 valve_minutes[4] = 10
u8 start_hour = 5
i8 frost_limit = -2
