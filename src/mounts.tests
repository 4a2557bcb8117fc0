const sample = """
  22 1 254:0 / / rw,relatime shared:1 - ext4 /dev/sda1 rw
  220 22 8:17 / /media/A\\040-\\040B rw,nosuid - vfat /dev/sdb1 rw,fmask=0022
  """

expect file_system_in(sample, 22) == "ext4"
expect file_system_in(sample, 220) == "vfat"
expect file_system_in(sample, 2) is none
expect file_system_in("22 1 254:0", 22) is none
