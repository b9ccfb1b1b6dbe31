# The names are from the Macquarie in New South Wales. The figures are made up.
unit ML/day
dam Burrendong: releases at most 8000
wetland Macquarie Marshes: needs 1500

stretch Upper river: from Burrendong, to Dubbo, loses 4%
stretch Middle river: from Dubbo, to Warren, loses 10%
stretch Gunningbar Creek: from Warren, to Nyngan, carries 20%, loses 25%
stretch Lower river: from Warren, to Marebone, spills 60% above 1200, loses 5%
stretch Marebone choke: from Marebone, to Macquarie Marshes, spills 100% above 2000
end Nyngan

inflow Talbragar River: at Dubbo, brings 150

user Dubbo town: at Dubbo, rank 1, takes up to 100, returns 40%
user Nyngan town: at Nyngan, rank 2, takes up to 60
user Narromine cotton: at Dubbo, rank 3, takes up to 700
user Warren pasture: at Warren, rank 4, takes up to 300, returns 20% to Marebone
