// The starts of weeks that several files of scenes use.

pub const hospital_roads = """
  road, Ashby, Surgery, 15
  road, Ashby, Coldwell, 20
  road, Coldwell, Hospital, 30

  """

pub const one_van = hospital_roads + """
  volunteer, Raj, Ashby, seats 2, wheelchairs 1
  hours, Raj, mon, 08:00-13:00

  """
