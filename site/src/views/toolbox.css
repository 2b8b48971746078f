.readout.refused { color: #ff9182 }
