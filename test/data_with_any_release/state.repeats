Oßb’[é0o9ÝÌÕÏv—î|\åó|²g&¼R¹€ñ…´’Í