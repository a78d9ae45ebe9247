customer,site,modules,line,patch_lag,planned_line,testing_lag
Alder & Finch,Head office,tax inventory reports,8.0,10,,0
Amberline Foods,Head office,payroll tax,8.0,7,8.1,3
Ashgrove Clinics,Head office,inventory reports sign_in,8.1,120,9.0,7
Bellwether Mills,Head office,ledger payroll tax reports,7.4,90,8.0,7
Bellwether Mills,Retail,ledger reports,8.0,45,9.0,14
Birchwood Schools,Head office,payroll reports,8.0,21,,0
Bluecap Dairy,Head office,ledger payroll tax,7.4,5,8.0,0
Bluecap Dairy,Retail,tax sign_in,8.1,30,9.0,30
Bramble Hotels,Head office,ledger payroll reports,8.0,2,9.0,30
Brightwater Marine,Head office,tax sign_in,7.4,7,8.0,60
Brightwater Marine,Europe,tax reports,7.4,30,9.0,3
Calloway Freight,Head office,payroll inventory,9.0,14,,0
Cinder Peak Mining,Head office,ledger inventory reports sign_in,7.4,7,,0
Cinder Peak Mining,Europe,payroll tax sign_in,7.4,5,9.0,3
Cinder Peak Mining,Americas,payroll inventory,7.4,21,8.0,75
Copperleaf Labs,Head office,billing reports sign_in,8.1,14,9.0,7
Dapple Textiles,Head office,ledger billing tax inventory sign_in,8.0,2,8.1,3
Dapple Textiles,Americas,reports sign_in,7.4,30,8.1,14
Driftwood Cafés,Head office,ledger billing payroll tax reports,8.1,120,9.0,75
Dunmore Timber,Head office,ledger billing payroll tax sign_in,7.4,10,,0
Dunmore Timber,Asia Pacific,ledger billing payroll inventory,7.4,7,8.1,45
Eastgate Motors,Head office,payroll reports sign_in,8.0,2,,0
Eastgate Motors,Retail,payroll reports,7.4,21,8.1,7
Eastgate Motors,Americas,tax inventory,9.0,21,,0
Elmstead Housing,Head office,ledger tax reports,8.1,5,,0
Elmstead Housing,Americas,ledger inventory sign_in,8.1,120,9.0,30
Fairlight Studios,Head office,ledger billing payroll tax reports,7.4,90,8.0,45
Fennel & Rye,Head office,ledger tax inventory,8.1,2,9.0,7
Foxglove Pharmacy,Head office,ledger payroll reports,8.1,7,9.0,75
Foxglove Pharmacy,Europe,billing payroll tax inventory sign_in,7.4,120,8.1,14
Foxglove Pharmacy,Warehouse,billing tax,7.4,90,8.0,21
Gannet Air Cargo,Head office,ledger billing payroll inventory sign_in,7.4,45,8.0,14
Greyfriar Press,Head office,ledger payroll tax inventory sign_in,8.0,2,9.0,14
Greyfriar Press,Warehouse,ledger payroll inventory sign_in,8.1,120,9.0,7
Greyfriar Press,Retail,billing sign_in,7.4,2,8.1,3
Halcyon Care Homes,Head office,billing reports,8.0,10,9.0,45
Harrow Tools,Head office,billing payroll,8.0,21,8.1,60
Heron Bay Seafood,Head office,tax reports,8.0,10,,0
Heron Bay Seafood,Retail,ledger billing tax inventory sign_in,7.4,120,,0
Inkwell Stationers,Head office,billing payroll tax,7.4,5,9.0,3
Inkwell Stationers,Europe,payroll inventory reports,7.4,2,8.0,21
Ironbridge Castings,Head office,ledger billing tax,7.4,5,8.1,30
Juniper Outdoor,Head office,billing inventory reports,8.0,120,8.1,45
Juniper Outdoor,Americas,tax inventory,8.1,60,9.0,14
Kestrel Couriers,Head office,tax inventory reports,8.0,10,9.0,14
Kestrel Couriers,Retail,billing payroll tax inventory,8.1,30,,0
Kiln Lane Ceramics,Head office,ledger tax inventory sign_in,8.0,45,8.1,3
Lantern Theatres,Head office,billing tax reports,8.1,7,9.0,21
Lantern Theatres,Europe,ledger billing payroll tax,7.4,90,8.1,0
Larkspur Farms,Head office,billing payroll inventory reports sign_in,7.4,45,8.0,3
Larkspur Farms,Americas,ledger billing tax inventory reports,8.0,30,9.0,30
Larkspur Farms,Europe,billing payroll inventory reports sign_in,8.1,90,9.0,75
Longacre Legal,Head office,payroll inventory,8.1,21,9.0,7
Longacre Legal,Americas,billing sign_in,7.4,7,,0
Marlow Glassworks,Head office,billing inventory reports sign_in,7.4,30,8.1,0
Marlow Glassworks,Asia Pacific,ledger inventory reports,7.4,120,8.1,21
Meridian Ferries,Head office,ledger reports sign_in,8.0,60,8.1,75
Mossbank Brewing,Head office,billing sign_in,8.0,7,8.1,14
Nettlefold Cycles,Head office,payroll tax,7.4,45,8.0,30
Nettlefold Cycles,Europe,reports sign_in,8.0,2,9.0,7
Nettlefold Cycles,Retail,billing tax inventory,7.4,7,9.0,3
Northlight Energy,Head office,billing payroll tax inventory reports,7.4,90,9.0,21
Oakhollow Furniture,Head office,tax sign_in,7.4,7,9.0,21
Oakhollow Furniture,Asia Pacific,billing tax,8.1,7,9.0,3
Orchard Row Grocers,Head office,ledger billing payroll tax inventory,8.0,14,9.0,21
Orchard Row Grocers,Asia Pacific,ledger tax inventory reports,7.4,120,8.0,7
Pebblebrook Water,Head office,ledger inventory,9.0,5,,0
Pebblebrook Water,Warehouse,ledger billing tax sign_in,8.0,5,9.0,14
Pennyroyal Teas,Head office,ledger tax inventory reports,8.1,60,9.0,75
Quarry Hill Stone,Head office,billing tax sign_in,7.4,60,,0
Quarry Hill Stone,Europe,payroll tax inventory,8.0,90,9.0,14
Quillon Security,Head office,payroll reports sign_in,7.4,2,9.0,0
Redfern Logistics,Head office,ledger payroll tax,7.4,2,9.0,75
Redfern Logistics,Retail,ledger billing tax,9.0,45,,0
Rookery Books,Head office,ledger billing tax reports sign_in,8.0,90,8.1,30
Saltmarsh Packaging,Head office,ledger payroll,7.4,45,9.0,7
Sandpiper Travel,Head office,inventory reports sign_in,8.0,7,9.0,14
Sandpiper Travel,Warehouse,payroll inventory reports sign_in,8.0,14,8.1,14
Sorrel Bakeries,Head office,billing sign_in,8.0,60,9.0,7
Sorrel Bakeries,Retail,payroll sign_in,8.1,30,9.0,0
Stillwater Optics,Head office,billing payroll inventory reports sign_in,7.4,45,8.0,21
Stillwater Optics,Europe,ledger sign_in,7.4,5,9.0,45
Tamarack Paper,Head office,payroll tax reports,8.1,7,9.0,21
Tamarack Paper,Retail,billing payroll inventory,7.4,30,9.0,21
Thistledown Wool,Head office,tax inventory sign_in,8.0,120,8.1,45
Tidewater Dental,Head office,ledger payroll tax inventory sign_in,8.1,21,9.0,14
Umber Paints,Head office,payroll reports,7.4,45,8.1,75
Umber Paints,Americas,billing payroll tax inventory sign_in,8.0,21,,0
Upland Telecom,Head office,ledger billing payroll inventory reports,9.0,2,,0
Vesper Lighting,Head office,billing payroll tax inventory reports,7.4,90,8.0,7
Wainwright Rail,Head office,billing inventory,8.0,2,9.0,60
Westerly Sails,Head office,inventory sign_in,7.4,14,8.1,60
Whitlock Instruments,Head office,ledger reports,7.4,120,8.1,7
Yarrow Botanicals,Head office,payroll inventory sign_in,8.1,45,9.0,30
Zephyr Cooling,Head office,ledger tax inventory,8.1,90,9.0,0
