4H³y2Ë'#%°C°”bâ"m<4çþsŸÿS¶Å¾