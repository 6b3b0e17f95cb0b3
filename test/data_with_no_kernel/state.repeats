±Y0ñ—ðû0“NKp9`“˜h_47Ée–lJ>|ÿ·"