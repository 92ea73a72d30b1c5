release 3.0
memory 24
retire 1.0

u8 last_release = 0
u16 valve_minutes[6] = 10 10 10 10 15 20
u8 start_hour = 5
u16 flow_limit = 900
