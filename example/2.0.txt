release 2.0
memory 24

u8 last_release = 0
u16 valve_minutes[6] = 10 10 10 10 15 20  # two new rows of vines
u8 start_hour = 5
