µíe…mäIÄ€‡«üúX GHù¤;ÝTŠ½(Žÿ$/Yn°3n¡š_%!«¨@‚ÀéÊE…=tDc