// The farms, and pieces of farms, that tests in several files use.

// One energizer, and one paddock that passes.
pub const home_farm = """
  target 3000
  cow ohms=500 footing=50/250
  energizer main shed rod curve=open:9500,500:8200,100:5200
  stake rod ohms=20/60
  run race shed yards metres=800 ohms-per-km=35 weeds=0.3/0.05
  paddock home race

  """
