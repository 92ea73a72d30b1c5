release 1.0
memory 24

u8 last_release = 0
u16 valve_minutes[4] = 10
u8 start_hour = 5
u16 pump_delay = 300
